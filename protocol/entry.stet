// The home's side of one object: its entry in the directory.
//
// The home serves one request at a time, and doesn't begin the next until the requester has
// confirmed its grant. So no order can overtake another, and messages may arrive in any order.

import ./backlog { Backlog }
import ./messages { Dispatch, NodeId, Order, Refusal, Reply, Request }
import ./peak { Peak }

pub type State<V: Owned> =
  // The home has the value, and so does each of the readers, if there are any.
  | shared(value: V)
  // Only the owner has the value.
  | owned(owner: NodeId)
  // The home has sent its value to a new reader.
  | granting_read(reader: NodeId, value: V)
  // The home has asked the owner to share the value with a new reader.
  | recalling(reader: NodeId, owner: NodeId)
  // The readers are dropping their copies. The value is none if the writer has a copy of its own.
  | invalidating(writer: NodeId, value: V?)
  // The right to write is on its way, from the home or by way of the last owner.
  | granting_write(writer: NodeId)

pub type Entry<V: Owned + Copy> {
  pub readonly state: State<V>,
  pub readonly readers: Set<NodeId> = Set(),
  // The former readers that haven't acknowledged their invalidation yet.
  pub readonly unacknowledged: Set<NodeId> = Set(),
  pub readonly backlog: Backlog<V> = Backlog.new(),
  // Whether a node has ever been granted the right to write. Values can't be compared to find out.
  pub readonly has_granted_write: Bool = false,
  readers_peak: Peak = Peak.new(),
  unacknowledged_peak: Peak = Peak.new(),
}
  claim @state is :invalidating(_, _) or @unacknowledged.is_empty()
  claim every pub method except [advance] { @has_granted_write == old @has_granted_write }

pub fn Entry.new(take value: V) -> Entry<V> { Entry { state: :shared(value) } }

// Whether this is as good as a new Entry, so that there's no need to keep it.
pub fn Entry.is_unused(self) -> Bool {
  not @has_granted_write
    and @state is :shared(_)
    and @readers.is_empty()
    and @backlog.nodes.is_empty()
}

pub fn Entry.enqueue(edit self, from: NodeId, take request: Request<V>) fails Refusal {
  @backlog.push(from, request)
}

// Whether there's nothing to do until another message arrives. Only claims and proofs use this, and
// `advance` mustn't, since it's checked against it.
pub fn Entry.is_at_rest(self) -> Bool {
  match @state {
    :shared(_) | :owned(_) => @backlog.nodes.is_empty()
    :invalidating(_, _) => @readers.is_empty() and not @unacknowledged.is_empty()
    :granting_read(_, _) | :recalling(_, _) | :granting_write(_) => true
  }
}

// An upper limit on how many orders `advance` can return before another message arrives.
pub spec fn Entry.steps_left(self) -> Int {
  2 * @backlog.nodes.size + @readers.size + Int(@state is :invalidating(_, _))
}

// Returns the next order to send, or none if there's nothing to do until another message arrives.
pub fn Entry.advance(edit self) -> Dispatch<V>? {
  claim (result is none) == (old self).is_at_rest()
  claim if result is none {
    identical(self, old self)
  } else {
    @steps_left() < (old self).steps_left()
  }

  // An object's first writer always gets its right from the home.
  spec grants_write = result is some(sent) and sent.order is :grant_write(_) | :upgrade
  claim @has_granted_write == (old @has_granted_write or grants_write)

  match @state {
    :shared(_) | :owned(_) => {
      (node, request) = try @backlog.pop()
      match request {
        :read => @serve_read(node)
        :write => @serve_write(node)
        :release => @serve_eviction(node, none)
        :write_back(value) => @serve_eviction(node, some(value))
      }
    }
    :invalidating(_, _) => @invalidate_or_grant()
    :granting_read(_, _) | :recalling(_, _) | :granting_write(_) => none
  }
}

fn Entry.serve_read(edit self, reader: NodeId) -> Dispatch<V> {
  require @state is :shared(_) | :owned(_)

  match @state {
    :shared(value) => @enter(:granting_read(reader, value), reader, :grant_read(value))
    :owned(owner) => @enter(:recalling(reader, owner), owner, :forward_read(reader))
    else => never
  }
}

fn Entry.serve_write(edit self, writer: NodeId) -> Dispatch<V>? {
  require @state is :shared(_) | :owned(_)

  match @state {
    :shared(value) => {
      // A writer that had a copy when it asked may have lost it since, so the home decides.
      has_copy = @readers.has(writer)
      @state = :invalidating(writer, if has_copy { none } else { some(value) })
      @drop_reader(writer)
      @invalidate_or_grant()
    }
    :owned(owner) => @enter(:granting_write(writer), owner, :forward_write(writer))
    else => never
  }
}

// A recall may have reached the node after it asked to evict. Then it has already passed its value
// on, and is a reader or has nothing, so what it wrote back may be outdated and is dropped.
fn Entry.serve_eviction(edit self, node: NodeId, take written_back: V?) -> Dispatch<V> {
  if @state is :owned(owner) and owner == node and written_back is some(value) {
    @state = :shared(value)
  }

  @drop_reader(node)
  Dispatch { to: node, order: :evicted }
}

// Recalls one more read copy, or grants the write once every recall has been acknowledged.
fn Entry.invalidate_or_grant(edit self) -> Dispatch<V>? {
  require @state is :invalidating(_, _)

  :invalidating(writer, missing) = @state else never
  if not @readers.is_empty() {
    reader = @readers.key_at(@readers.size - 1)
    @drop_reader(reader)
    @unacknowledged.add(reader)
    return Dispatch { to: reader, order: :invalidate }
  }

  if not @unacknowledged.is_empty() { return none }
  grant: Order<V> = if missing is some(value) { :grant_write(value) } else { :upgrade }
  @has_granted_write = true
  @enter(:granting_write(writer), writer, grant)
}

fn Entry.drop_reader(edit self, node: NodeId) {
  @readers.swap_remove(node)
  if @readers_peak.should_shrink(@readers.size) { @readers.shrink_to_fit() }
}

fn Entry.enter(edit self, take state: State<V>, to: NodeId, take order: Order<V>) -> Dispatch<V> {
  proved require @unacknowledged.is_empty()

  @state = state
  Dispatch { to, order }
}

// Takes in a reply to the request that's being served.
pub fn Entry.accept(edit self, from: NodeId, take reply: Reply<V>) fails Refusal {
  // No node can answer for another.
  claim if succeeds {
    match old @state {
      :granting_read(node, _) | :recalling(node, _) | :granting_write(node) => from == node
      else => (old @unacknowledged).has(from)
    }
  }

  match (@state, reply) {
    (:granting_read(reader, value), :received) if reader == from => {
      @readers.add(reader)
      @state = :shared(value)
    }
    (:recalling(reader, owner), :received_from_owner(value)) if reader == from => {
      @readers.add(owner)
      @readers.add(reader)
      @state = :shared(value)
    }
    (:invalidating(_, _), :invalidated) if @unacknowledged.has(from) => {
      @unacknowledged.swap_remove(from)
      if @unacknowledged_peak.should_shrink(@unacknowledged.size) {
        @unacknowledged.shrink_to_fit()
      }
    }
    (:granting_write(writer), :received) if writer == from => @state = :owned(writer)
    else => fail :unexpected
  }
}
