// Stores many orders that begin alike, each as a shorter one and one more turn.
import ./monitor { Task }

// `earlier` is the position of the link for the turn before, if there was one.
pub data Link { earlier: Size?, task: Task }

pub type Trail { pub readonly links: List<Link> = [] }
  claim every position, link in @links {
    if link.earlier is some(earlier) { earlier < position }
  }

pub fn Trail.new() -> Trail { Trail {} }

pub spec fn Trail.has(self, position: Size?) -> Bool {
  if position is some(last) { last < @links.size } else { true }
}

// The order that ends with the link at this position. With no position, it's the empty order.
pub spec fn Trail.order_at(self, position: Size?) -> [Task] {
  if position is some(last) { order_ending(@links, last) } else { [] }
}

spec fn order_ending(links: [Link], position: Int) -> [Task] {
  decreases position

  link = links.get(position) else return []
  if link.earlier is some(earlier) and earlier < position {
    order_ending(links, earlier) + [link.task]
  } else {
    [link.task]
  }
}

// Stores the link, and returns its position.
pub fn Trail.add(edit self, link: Link) -> Size {
  proved require @has(link.earlier)
  claim @has(result), @order_at(result) == (old self).order_at(link.earlier) + [link.task]
  claim every position: Size? {
    if (old self).has(position) {
      @has(position) and @order_at(position) == (old self).order_at(position)
    }
  }

  @links.push(link)
  @links.size - 1
}

// Spells out the order that ends with this link, which needn't be stored.
pub fn Trail.order(self, last: Link) -> List<Task> {
  claim result == @order_at(last.earlier) + [last.task]

  var tasks = Deque.of([last.task]), next = last.earlier
  while next is some(position) {
    invariant @order_at(next) + tasks.items() == @order_at(last.earlier) + [last.task]

    tasks.push_front(@links[position].task)
    next = @links[position].earlier
  }

  tasks.into_list()
}
