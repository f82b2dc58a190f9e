test "terms that reach the floor come out as they would from a Heap" (steps: List<u8>) {
  floor = u32(3)
  var queue = Queue(Link { worth: 9 }, floor, steps.size + 1), heap = Heap<Link>()
  heap.push(Link { worth: 9 }, is_better)
  for at, step in steps {
    link = Link { worth: step % 8, place: u32(at) }
    if step % 3 != 0 {
      queue.push(link)
      if link.worth > 0 { heap.push(link, is_better) }
    } else if (heap.peek()?.worth else 0) >= floor {
      expect heap.pop(is_better)?.place == queue.best()
      queue.drop_best()
    }

    expect queue.is_empty() == heap.is_empty()
  }
}

fn is_better(a: Link, b: Link) -> Bool { a.worth > b.worth }
