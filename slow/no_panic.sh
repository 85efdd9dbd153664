#!/bin/sh
# Releases another project under `must not panic`, which proves parts of this package again for that
# project's types. Run it from the package's top after changing the protocol or its claims.
set -eu

package=$PWD
project=$(mktemp -d)
trap 'rm -rf "$project"' EXIT
cd "$project"
stet new . tool empty
stet add "$package" local/coherence

echo "A program that makes every call, and has to be proved not to panic"
cat >src/main.stet <<'END'
must not panic

import local/coherence { Node, NodeId }

fn home_of(_key: Text) -> NodeId { 0 }

fn main() {
  var node = Node<Text, List<u8>>.new(0, home_of, initial: [])
  for message in node.write(1, "photo", [255]).messages {
    _ = node.receive(message) catch _ { return }
  }

  _ = node.read(2, "photo")
  _ = node.hold(4, ["photo", "caption"]) catch _ { return }
  _ = node.commit(4, [[1], [2]]) catch _ { return }
  _ = node.give_up(4) catch _ { return }
  for key in node.cached_keys() {
    if node.access(key) == :read_write { _ = node.evict(3, key) }
  }
}
END
stet release
