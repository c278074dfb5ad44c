// Finds the chains of inclusions that can carry an obligation up from a component to the product.
import ./product { How, Id, Inclusion, Product, root }

// The kinds of inclusion that an obligation passes up through.
pub data Passage { copied: Bool = false, linked: Bool = false, build_only: Bool = false }

const all_passages = [
  Passage {},
  Passage { copied: true },
  Passage { linked: true },
  Passage { build_only: true },
  Passage { copied: true, linked: true },
  Passage { copied: true, build_only: true },
  Passage { linked: true, build_only: true },
  Passage { copied: true, linked: true, build_only: true },
]

// The claims use this, and never `allows`, so that a slip in the code can't change them too.
pub spec fn passes(passage: Passage, how: How) -> Bool {
  (how is :copied and passage.copied)
    or (how is :linked and passage.linked)
    or (how is :build_only and passage.build_only)
}

fn Passage.allows(self, how: How) -> Bool {
  claim result == passes(self, how)

  match how {
    :copied => @copied
    :linked => @linked
    :build_only => @build_only
  }
}

// The component that the first `count` inclusions of a chain lead to. A chain starts at the root.
pub spec fn stop(chain: [Inclusion], count: Int) -> Int {
  if 0 < count <= chain.size { chain[count - 1].child } else { root }
}

// The chain leads from the root to the component, and each step is declared and can be passed.
pub spec fn is_chain(product: Product, passage: Passage, chain: [Inclusion], to: Int) -> Bool {
  stop(chain, chain.size) == to and every at, step in chain {
    0 <= stop(chain, at) < product.components.size
      and product.components[stop(chain, at)].includes.has(step)
      and passes(passage, step.how)
  }
}

pub spec fn is_cut_off(product: Product, passage: Passage, to: Int) -> Bool {
  every chain: List<Inclusion> { not is_chain(product, passage, chain, to) }
}

// No chain to the component has fewer steps than this one.
pub spec fn is_shortest(product: Product, passage: Passage, chain: [Inclusion], to: Int) -> Bool {
  every other: List<Inclusion> {
    if is_chain(product, passage, other, to) { chain.size <= other.size }
  }
}

// How a search from the root first came to a component.
type Arrival = never_came | started | came_from(parent: Id, how: How, depth: Size)

fn Arrival.depth(self) -> Size {
  if self is :came_from(_, _, depth) { depth } else { 0 }
}

// However many obligations there are, there are only eight Passages, so each is searched once.
pub type Routes { pub readonly product: Product, searches: Map<Passage, List<Arrival>> }
  claim every passage: Passage { @searches.has(passage) }
  claim every passage, arrivals in @searches {
    is_sound(@product, passage, arrivals) and is_complete(@product, passage, arrivals)
  }

pub fn Routes.new(take product: Product) -> Routes {
  claim result.product == old product

  var searches = Map<Passage, List<Arrival>>()
  for at, passage in all_passages {
    invariant every done in all_passages[..at] { searches.has(done) }

    searches[passage] = search(product, passage)
  }

  Routes { product, searches }
}

// Whether any chain leads from the root to the component. If so, `chain` gives one.
pub fn Routes.reaches(self, passage: Passage, to: Id) -> Bool {
  require to < @product.components.size
  claim result == not is_cut_off(@product, passage, to)

  arrivals = @arrivals(passage)
  proof finds_what_chains_reach(@product, passage, arrivals, to)
  arrivals[to] is not :never_came
}

// Returns a shortest chain from the root to the component.
pub fn Routes.chain(self, passage: Passage, to: Id) -> List<Inclusion> {
  require to < @product.components.size, @reaches(passage, to)
  claim is_chain(@product, passage, result, to)
  claim is_shortest(@product, passage, result, to)
  claim terminates

  arrivals = @arrivals(passage)
  var chain = List<Inclusion>(), at = to
  while arrivals[at] is :came_from(parent, how, _) {
    decreases arrivals[at].depth()
    invariant at < arrivals.size and arrivals[at] is not :never_came
    invariant chain.size + arrivals[at].depth() == arrivals[to].depth()
    invariant (if chain.is_empty() { at } else { chain[0].child }) == to
    invariant every i, step in chain {
      above = if i + 1 < chain.size { chain[i + 1].child } else { at }
      above < arrivals.size
        and @product.components[above].includes.has(step)
        and passes(passage, step.how)
    }

    chain.push(Inclusion { how, child: at })
    at = parent
  }

  prove every other: List<Inclusion> {
    if is_chain(@product, passage, other, to) { arrivals[to].depth() <= other.size }
  } by {
    misses_no_chain(@product, passage, arrivals, other, to)
  }

  chain.reverse()
  chain
}

fn Routes.arrivals(self, passage: Passage) -> [Arrival] {
  @searches.get(passage) else panic("every passage is searched")
}

// Says of each component whether any chain leads to it, for a caller that needs just one Passage.
pub fn reached(product: Product, passage: Passage) -> List<Bool> {
  claim result.size == product.components.size
  claim every id, is_reached in result { is_reached == not is_cut_off(product, passage, id) }

  arrivals = search(product, passage)
  prove every id, arrival in arrivals {
    (arrival is :never_came) == is_cut_off(product, passage, id)
  } by {
    finds_what_chains_reach(product, passage, arrivals, id)
  }

  arrivals.map(arrival => arrival is not :never_came)
}

// Each arrival is by a declared inclusion that can be passed, from a component that was reached.
spec fn is_sound(product: Product, passage: Passage, arrivals: [Arrival]) -> Bool {
  arrivals.size == product.components.size and every child, arrival in arrivals {
    match arrival {
      :never_came => child != root
      :started => child == root
      :came_from(parent, how, depth) => child != root
        and parent < arrivals.size
        and depth == arrivals[parent].depth() + 1
        and depth <= 1 << 48  // The chain fits in a List.
        and arrivals[parent] is not :never_came
        and passes(passage, how)
        and any step in product.components[parent].includes {
          step.how == how and step.child == child
        }
    }
  }
}

// The search went on from every component that it came to, and passed up no shortcut.
spec fn is_complete(product: Product, passage: Passage, arrivals: [Arrival]) -> Bool {
  every parent, arrival in arrivals {
    arrival is :never_came or is_explored(product, passage, arrivals, parent)
  }
}

spec fn is_explored(product: Product, passage: Passage, arrivals: [Arrival], parent: Int) -> Bool {
  0 <= parent < product.components.size
    and parent < arrivals.size
    and arrivals[parent] is not :never_came
    and every step in product.components[parent].includes {
      if passes(passage, step.how) {
        is_reached_within(arrivals, step.child, arrivals[parent].depth() + 1)
      }
    }
}

spec fn is_reached_within(arrivals: [Arrival], id: Int, steps: Int) -> Bool {
  0 <= id < arrivals.size and arrivals[id] is not :never_came and arrivals[id].depth() <= steps
}

// The queue is in order of depth, and from `next` on it spans at most two depths.
spec fn is_level_order(arrivals: [Arrival], queue: [Id], next: Int) -> Bool {
  every i, first in queue {
    every j, second in queue {
      (if i <= j { arrivals[first].depth() <= arrivals[second].depth() })
        and (if next <= i { arrivals[second].depth() <= arrivals[first].depth() + 1 })
    }
  }
}

// A breadth-first search from the root.
fn search(product: Product, passage: Passage) -> List<Arrival> {
  claim is_sound(product, passage, result) and is_complete(product, passage, result)

  var arrivals = List.filled(product.components.size, Arrival.never_came)
  arrivals[root] = :started
  var queue: List<Id> = [root], next = 0
  while next < queue.size {
    // Every component that's reached is in the queue.
    invariant every id, arrival in arrivals { arrival is :never_came or queue.has(id) }

    // Those before `next` are explored.
    invariant every i in 0..next { is_explored(product, passage, arrivals, queue[i]) }
    invariant every i, id in queue { is_reached_within(arrivals, id, i) }
    invariant is_level_order(arrivals, queue, next)

    parent = queue[next]
    for at, step in product.components[parent].includes {
      invariant is_level_order(arrivals, queue, next)
      invariant every done in product.components[parent].includes[..at] {
        if passes(passage, done.how) {
          is_reached_within(arrivals, done.child, arrivals[parent].depth() + 1)
        }
      }

      if passage.allows(step.how) and arrivals[step.child] is :never_came {
        arrivals[step.child] = :came_from(parent, step.how, arrivals[parent].depth() + 1)
        queue.push(step.child)
      }
    }

    next += 1
  }

  arrivals
}

proof fn finds_what_chains_reach(product: Product, passage: Passage, arrivals: [Arrival], to: Id) {
  require is_sound(product, passage, arrivals), is_complete(product, passage, arrivals)
  require to < arrivals.size
  claim (arrivals[to] is :never_came) == is_cut_off(product, passage, to)

  prove every chain: List<Inclusion> {
    if is_chain(product, passage, chain, to) { arrivals[to] is not :never_came }
  } by {
    misses_no_chain(product, passage, arrivals, chain, to)
  }

  if arrivals[to] is not :never_came { has_chain(product, passage, arrivals, to) }
}

proof fn misses_no_chain(
  product: Product,
  passage: Passage,
  arrivals: [Arrival],
  chain: [Inclusion],
  to: Int,
) {
  require is_sound(product, passage, arrivals), is_complete(product, passage, arrivals)
  claim if is_chain(product, passage, chain, to) { is_reached_within(arrivals, to, chain.size) }

  if chain.size > 0 {
    misses_no_chain(
      product,
      passage,
      arrivals,
      chain[..chain.size - 1],
      stop(chain, chain.size - 1),
    )
  }
}

proof fn has_chain(product: Product, passage: Passage, arrivals: [Arrival], to: Id) {
  require is_sound(product, passage, arrivals), to < arrivals.size, arrivals[to] is not :never_came
  decreases arrivals[to].depth()
  claim any chain: List<Inclusion> {
    chain.size == arrivals[to].depth() and is_chain(product, passage, chain, to)
  }

  prove is_chain(product, passage, [], root)

  if arrivals[to] is :came_from(parent, how, depth) {
    has_chain(product, passage, arrivals, parent)
    prove every above: List<Inclusion> {
      if above.size == depth - 1 and is_chain(product, passage, above, parent) {
        is_chain(product, passage, above + [Inclusion { how, child: to }], to)
      }
    }
  }
}
