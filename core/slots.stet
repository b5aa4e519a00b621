// Lets a kernel's numbers share slots, so that all of its rows stay in the nearest cache.

import ./kernel { Slot, Step }

// Takes steps that name each number separately, and renames them so that a slot is used again once
// its number isn't needed. The pinned numbers keep the first slots, in order. Returns the count of
// slots.
pub fn assign(edit steps: [Step], number_count: Size, pinned: [Slot]) -> Size {
  var last_uses = find_last_uses(steps, number_count, pinned)
  var slot_of = List<Slot?>.filled(number_count, none), free = List<Slot>(), count = pinned.size
  for slot, number in pinned { slot_of[number] = Slot(slot) }

  // The numbers whose slots are still to be freed, with the soonest last.
  var waiting = List.filled_by(number_count, number => number)
  waiting.sort_by_int(number => -last_uses[number])

  for at, edit step in steps {
    if step.has_result() {
      if slot_of[step.out] is none {
        if free.is_empty() {
          free.push(Slot(count))
          count += 1
        }

        slot_of[step.out] = free.pop()
      }

      step.out = slot(slot_of, step.out)
    }

    if step.has_operands() {
      (step.left, step.right) = (slot(slot_of, step.left), slot(slot_of, step.right))
    }

    while waiting.last() is some(number) and last_uses[number] <= at {
      free.push(slot(slot_of, number))
      _ = waiting.pop()
    }
  }

  count
}

fn slot(slot_of: [Slot?], number: Int) -> Slot {
  slot_of[number] else panic("a number is written before it's read")
}

// Returns the last step that needs each number.
fn find_last_uses(steps: [Step], number_count: Size, pinned: [Slot]) -> List<Int> {
  var first = List.filled(number_count, steps.size), last = List.filled(number_count, 0)
  for at, step in steps {
    if step.has_result() {
      (first[step.out], last[step.out]) = (min(first[step.out], at), at)
    }

    if step.has_operands() { (last[step.left], last[step.right]) = (at, at) }
    if step.kind is not :next_pass { continue }

    // What an inner loop uses from before it, its next pass needs too.
    for number in 0..number_count {
      if first[number] < step.target <= last[number] { last[number] = at }
    }
  }

  for number in pinned { last[number] = steps.size }
  last
}
