// The order of picking, and how it changes from one stranding to the next.
import ./cuts { most_cuts }

// Moves the slighted to the front. Among themselves they keep their order, and so do the rest.
pub fn slighted_first<T: Equal + Copy>(queue: [T], slighted: [T]) -> List<T> {
  require queue.size <= most_cuts
  claim is_permutation(result, queue)
  claim result == queue.filter(it => slighted.has(it)) + queue.filter(it => not slighted.has(it))

  // As long as the first in line wasn't slighted, everyone who was now picks strictly earlier.
  claim if queue.size > 0 and not slighted.has(queue[0]) {
    every turn, person in queue {
      if slighted.has(person) { result[..turn].has(person) }
    }
  }

  var front = List<T>(), back = List<T>()
  for at, person in queue {
    invariant front == queue[..at].filter(it => slighted.has(it))
    invariant back == queue[..at].filter(it => not slighted.has(it))
    invariant if at > 0 and not slighted.has(queue[0]) {
      back.size > 0 and every turn in 0..at {
        if slighted.has(queue[turn]) {
          any i in 0..front.size { i < turn and front[i] == queue[turn] }
        }
      }
    }

    if slighted.has(person) { front.push(person) } else { back.push(person) }
  }

  front + back
}

expect slighted_first([1, 2, 3, 4], [4, 2]) == [2, 4, 1, 3]
expect slighted_first([1, 2, 3, 4], [2, 3, 4]) == [2, 3, 4, 1]
expect slighted_first([1, 2, 3, 4], []) == [1, 2, 3, 4]
