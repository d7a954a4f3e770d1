type SmallId = Size where it < 4

test "a queue acts as a list, and its history leaves no trace" (steps: List<SmallId?>) {
  var queue = Queue(4), model = List<SessionId>()
  for step in steps {
    if step is some(id) and not model.has(id) {
      queue.push(id)
      model.push(id)
    } else if not model.is_empty() {
      queue.drop_first()
      model.remove(0)
    }

    var fresh = Queue(4)
    for id in model { fresh.push(id) }
    expect queue.items() == model and queue == fresh
  }
}
