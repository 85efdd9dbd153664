# coherence
A directory protocol that lets nodes keep local copies of shared values without ever reading an
outdated one.
