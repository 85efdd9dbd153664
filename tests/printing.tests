import coherence { Body, Outcome }

fn body_text(body: Body<Text>) -> Text { "{body}" }

test body_text {
  :request(:read)                   => "request(read)"
  :request(:write)                  => "request(write)"
  :request(:release)                => "request(release)"
  :request(:write_back("a"))        => `request(write_back("a"))`
  :order(:grant_read("a"))          => `order(grant_read("a"))`
  :order(:share("a"))               => `order(share("a"))`
  :order(:grant_write("a"))         => `order(grant_write("a"))`
  :order(:upgrade)                  => "order(upgrade)"
  :order(:invalidate)               => "order(invalidate)"
  :order(:forward_read(3))          => "order(forward_read(3))"
  :order(:forward_write(3))         => "order(forward_write(3))"
  :order(:evicted)                  => "order(evicted)"
  :reply(:received)                 => "reply(received)"
  :reply(:received_from_owner("a")) => `reply(received_from_owner("a"))`
  :reply(:invalidated)              => "reply(invalidated)"
}

fn outcome_text(outcome: Outcome<Text>) -> Text { "{outcome}" }

test outcome_text {
  :read("")        => `read("")`
  :read("[a]")     => `read("[a]")`
  :written("a\nb") => `written("a\nb")`
  :evicted         => "evicted"
  :held("a")       => `held("a")`
}

expect "{Outcome<List<List<Int>>>.read([[1], []])}" == "read([[1], []])"
