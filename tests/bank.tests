// Four nodes whose objects all start at 100. The home of "a" is node 0, and that of "b" is node 3.

import coherence { Effects, NodeId }
import ./network { Network }

pub type Bank = Network<Text, Int>

pub const nothing = Effects<Text, Int> {}

fn home_of(key: Text) -> NodeId { 3 * (key.bytes.sum(byte => Int(byte)) + 3) % 4 }

expect home_of("a") == 0 and home_of("b") == 3

pub fn new_bank() -> Bank { Bank.new(4, home_of, initial: 100) }

// Replaces a node by a new one with the same id.
pub fn restart(edit bank: Bank, node: NodeId) { bank.nodes[node] = new_bank().nodes[node] }
