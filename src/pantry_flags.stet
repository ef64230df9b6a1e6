// Flags what's still unused once the method has ended. A mark that's refused is flagged as it's
// read.
part of pantry

fn Pantry.flag_unused(edit self) {
  proved require @has_only_refusals()
  claim @flags_what_is_unused()

  for at, aside in @set_aside {
    invariant @flags_asides(at)
    invariant every flag in @flags { is_true_of_end(flag.problem, @set_aside, @batches) }

    if aside.used_by is none {
      @flags.push(Flag { mark: aside.marks[0], problem: :never_used(aside.marks, aside.is_blend) })
    }
  }

  for at, batch in @batches {
    invariant @flags_asides(@set_aside.size) and @flags_leftovers(at)
    invariant every flag in @flags { is_true_of_end(flag.problem, @set_aside, @batches) }

    if batch.is_part_used() and batch.takers.last() is some(mark) {
      @flags.push(Flag { mark, problem: :left_over(at) })
    }
  }

  @flags.sort_by(flag => flag.mark)
}

// True if there's a flag for each thing that's set aside and not used, and for each divided amount
// that has some left, and for nothing else but refusals.
spec fn Pantry.flags_what_is_unused(self) -> Bool {
  @flags_asides(@set_aside.size)
    and @flags_leftovers(@batches.size)
    and every flag in @flags { is_true_of_end(flag.problem, @set_aside, @batches) }
}

spec fn Pantry.flags_asides(self, count: Int) -> Bool {
  every at, aside in @set_aside {
    if at < count and aside.used_by is none {
      any flag in @flags { flag.problem == :never_used(aside.marks, aside.is_blend) }
    }
  }
}

spec fn Pantry.flags_leftovers(self, count: Int) -> Bool {
  every at, batch in @batches {
    if at < count and batch.has_leftover() {
      any flag in @flags { flag.problem is :left_over(number) and number == at }
    }
  }
}

spec fn Batch.has_leftover(self) -> Bool { @takers.size > 0 and @has_some_left() }

spec fn is_true_of_end(problem: Problem, set_aside: [Aside], batches: [Batch]) -> Bool {
  match problem {
    :never_used(marks, is_blend) => any aside in set_aside {
      aside.used_by is none and aside.marks == marks and aside.is_blend == is_blend
    }
    :left_over(at) => batches.get(at) is some(batch) and batch.has_leftover()
    else => true
  }
}
