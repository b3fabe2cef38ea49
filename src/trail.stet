// Stores many orders that begin alike, each as a shorter one and one more turn.
import ./monitor { Task }

// `earlier` is the position of the link for the turn before, if there was one.
pub data Link { earlier: Size?, task: Task }

pub type Trail { pub readonly links: List<Link> = [] }

pub fn Trail.new() -> Trail { Trail {} }

// The order that ends with the link at this position. With no position, it's the empty order.
pub spec fn Trail.order_at(self, position: Size?) -> [Task] {
  if position is some(last) { order_ending(@links, last) } else { [] }
}

spec fn order_ending(links: [Link], position: Int) -> [Task] {
  decreases position

  link = links.get(position) else return []
  if link.earlier is some(earlier) and earlier < position {
    order_ending(links, earlier) + [link.task]
  } else {
    [link.task]
  }
}

// Stores the link, and returns its position.
pub fn Trail.add(edit self, link: Link) -> Size {
  @links.push(link)
  @links.size - 1
}

// Spells out the order that ends with this link, which needn't be stored.
pub fn Trail.order(self, last: Link) -> List<Task> {
  var tasks = Deque.of([last.task]), next = last.earlier
  while next is some(position) {
    tasks.push_front(@links[position].task)
    next = @links[position].earlier
  }

  tasks.into_list()
}
