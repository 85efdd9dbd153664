#!/bin/sh
# Adds the package to a new project, and runs programs there. The package's own folders may do more
# with its types than another project may, so the other tests can't show that these compile.
set -eu

package=$PWD
project=$(mktemp -d)
trap 'rm -rf "$project"' EXIT
cd "$project"
stet new . tool empty
stet add "$package" local/coherence

# Runs src/main.stet, which has to print what's on standard input.
expect_output() {
  stet run </dev/null >printed.txt
  diff -u - printed.txt
}

# Prints the README's example with this number.
readme_example() {
  awk -v wanted="$1" '/^```/ { fences++; next } fences == 2 * wanted - 1' "$package/README.md"
}

echo "The README's example"
readme_example 1 >src/main.stet
expect_output <<'END'
operation 1: written(0)
operation 2: read(42)
END

echo "A release of it, which has to prove the package's guards for the importer's types"
stet release

echo "The README's example, with Text values"
readme_example 1 |
  sed 's/<Text, Int>/<Text, Text>/g; s/initial: 0/initial: "none"/; s/value: 42/value: "plenty"/' \
    >src/main.stet
expect_output <<'END'
operation 1: written("none")
operation 2: read("plenty")
END

echo "The README's transfer"
readme_example 2 >src/main.stet
expect_output <<'END'
savings: [read(70)]
rent: [read(130)]
END

echo "A hold with a record for a key, and values that can't be compared"
cat >src/main.stet <<'END'
import local/coherence { Node, NodeId }

data Name { title: Text }
Name is Ordered

fn home_of(_key: Name) -> NodeId { 0 }

fn main() {
  var node = Node<Name, Path>.new(0, home_of, initial: "draft.txt")
  var in_flight = node.hold(1, [Name { title: "plan" }]).messages
  _ = node.hold(2, []) catch refusal { Console.print("{refusal}") }
  _ = node.commit(1, ["final.txt"]) catch refusal { Console.print("{refusal}") }
  while in_flight.pop() is some(message) { in_flight.append(node.receive(message).messages) }
  Console.print("{node.commit(1, ["final.txt"]).messages.size}")
  _ = node.give_up(1) catch refusal { Console.print("{refusal}") }
  _ = node.hold(1, [Name { title: "plan" }])
  Console.print("{node.give_up(1).messages.size}")
}
END
expect_output <<'END'
the hold has no keys
the node has no completed, uncommitted hold with this id
0
the node has no hold with this id that isn't committed or given up
0
END

echo "A program that makes every call, and has to be proved not to panic"
cat >src/main.stet <<'END'
must not panic

import local/coherence { Node, NodeId }

fn home_of(_key: Text) -> NodeId { 0 }

fn main() {
  var node = Node<Text, List<u8>>.new(0, home_of, initial: [])
  for message in node.write(1, "photo", [255]).messages {
    _ = node.receive(message) catch _ { return }
  }

  _ = node.read(2, "photo")
  _ = node.hold(4, ["photo", "caption"]) catch _ { return }
  _ = node.commit(4, [[1], [2]]) catch _ { return }
  _ = node.give_up(4) catch _ { return }
  for key in node.cached_keys() {
    if node.access(key) == :read_write { _ = node.evict(3, key) }
  }
}
END
stet release

echo "The demo, which prints what it does inside the package"
sed 's|^import coherence|import local/coherence|' "$package/demo/main.stet" >src/main.stet
(cd "$package" && stet run demo/main.stet) >demo.txt
expect_output <demo.txt

echo "The rest of the interface, with the importer's own types"
cat >src/main.stet <<'END'
import bytes { Bytes }
import json { Json }
import local/coherence { Message, Node, NodeId }

data Name { title: Text }
Name is Json, Bytes

data Page { lines: List<Text> }
Page is Json, Bytes

fn home_of(_key: Name) -> NodeId { 0 }

fn main() {
  var nodes = List.filled_by(2, id => Node<Name, Page>.new(id, home_of, Page { lines: [] }))
  key = Name { title: "plan" }
  request = copy nodes[1].write(7, key, Page { lines: ["one"] }).messages[0]
  Console.print("{json.try_decode<Message<Name, Page>>(json.encode(request)) == request}")
  _ = nodes[1].receive(request) catch refusal { Console.print("{refusal}") }

  grant = copy nodes[0].receive(request).messages[0]
  Console.print("{bytes.try_decode<Message<Name, Page>>(bytes.encode(grant)) == grant}")
  Console.print("{nodes[1].receive(grant).completed}")
  Console.print("{nodes[1].id} {nodes[1].access(key)} {nodes[1].cached_keys()}")
  Console.print("{nodes[1].evict(8, key)}")
}
END
expect_output <<'END'
true
the message is addressed to another node
true
[Completion { id: 7, key: Name { title: "plan" }, outcome: written(Page { lines: [] }) }]
1 read_write [Name { title: "plan" }]
Effects { messages: [Message { from: 1, to: 0, key: Name { title: "plan" }, body: request(write_back(Page { lines: ["one"] })) }], completed: [] }
END
stet accept
stet release
