// What each stage of a request leaves for the next.

part of interpreter

// This holds between requests.
pub spec fn Interpreter.is_prepared_for(self, program: Program, catalog: Catalog) -> Bool {
  @answers.fit(catalog)
    and @answers.are_prepared_for(program.scanned)
    and are_tests_of(@scanned, program.scanned, @answers.history.tests)
}

spec fn are_tests_of<T: Exact>(copies: [T], leaders: [Leader], tests: [T]) -> Bool {
  copies.size == leaders.size and every at, leader in leaders {
    leader.need.slot() < tests.size and identical(copies[at], tests[leader.need.slot()])
  }
}

spec fn covers(blocks: [Block], row: Int) -> Bool {
  any block in blocks { block.start <= row < block.end }
}

// The blocks are the unled rows, and those of each of these leaders that's met.
spec fn are_opened_by(
  blocks: [Block],
  unled_rows: Int,
  scanned: [Leader],
  others: [Leader],
  truths: Truths,
) -> Bool {
  every row: Size {
    covers(blocks, row)
      == (row < unled_rows or any_opens(scanned, row, truths) or any_opens(others, row, truths))
  }
}

// The first `count` of the program's scanned leaders have been tried, and the rest haven't.
spec fn has_scanned<T: Owned + Copy>(
  answers: Answers<T>,
  opened: [Block],
  count: Int,
  context: Context,
) -> Bool {
  leaders = context.program.scanned
  0 <= count <= leaders.size
    and can_be_scanned(leaders, context.catalog)
    and answers.are_sound(context.catalog)
    and (every test in 0..context.catalog.test_count {
      answers.is_presumed(test) == any at in count..leaders.size { leaders[at].need.slot() == test }
    })
    and every truths: Truths {
      if answers.allow(truths, context.catalog) {
        are_opened_by(opened, context.program.unled_rows, leaders[..count], [], truths)
      }
    }
}

// The scan is over, and these of the other leaders have been tried too.
spec fn Interpreter.has_opened(self, others: [Leader], context: Context) -> Bool {
  @answers.are_ready(context) and every truths: Truths {
    if @answers.allow(truths, context.catalog) {
      are_opened_by(@opened, context.program.unled_rows, context.program.scanned, others, truths)
    }
  }
}

// This row has these bits, and none of its gates is shut.
spec fn is_open_row(program: Program, row: Int, bits: u32, shut: GateSet) -> Bool {
  0 <= row < program.rows.size
    and program.rows[row].bits == bits
    and every gate in program.gates.of_row(row) { not has_gate(shut, gate) }
}

spec fn has_open_row(program: Program, start: Int, end: Int, bits: u32, shut: GateSet) -> Bool {
  any row in start..end { is_open_row(program, row, bits, shut) }
}

spec fn are_open_rows(rows: [u32], blocks: [Block], program: Program, shut: GateSet) -> Bool {
  every bits: u32 {
    rows.has(bits)
      == any block in blocks { has_open_row(program, block.start, block.end, bits, shut) }
  }
}

spec fn are_reached(rows: [u32], program: Program, truths: Truths) -> Bool {
  (every at, row in program.rows {
    if program.reaches(at, truths) { rows.has(row.bits) }
  })
    and every bits in rows {
      any at, row in program.rows { program.reaches(at, truths) and row.bits == bits }
    }
}

// The accepts are the odd rows, and the jumps are the even ones, without their lowest bits.
spec fn are_split(rows: [u32], accepts: [u32], jumps: [u32]) -> Bool {
  are_halves(accepts, rows, 1) and are_halves(jumps, rows, 0)
}

spec fn are_halves(halves: [u32], rows: [u32], remainder: Int) -> Bool {
  every half: u32 { halves.has(half) == has_double(rows, half, remainder) }
}

spec fn has_double(rows: [u32], half: u32, remainder: Int) -> Bool {
  any bits in rows { bits % 2 == remainder and bits / 2 == half }
}

proof fn half_is_kept(halves: [u32], rows: [u32], half: u32, remainder: Int) {
  require are_halves(halves, rows, remainder)
  claim halves.has(half) == has_double(rows, half, remainder)
}

spec fn start_of(endings: [Ending], path: Int) -> Int {
  if 0 < path <= endings.size { endings[path - 1].at } else { 0 }
}

spec fn are_met(needs: [u32], start: Int, end: Int, truths: Truths) -> Bool {
  every at in start..end {
    0 <= at < needs.size and truths.meets(Need { number: needs[at] })
  }
}

// The campaign that one of the linked paths accepts, if its needs are met.
spec fn accepted_at(needs: [u32], endings: [Ending], path: Int, truths: Truths) -> Campaign? {
  ending = try endings.get(path)
  if are_met(needs, start_of(endings, path), ending.at, truths) { ending.campaign } else { none }
}

// The paths lie end to end, and have only needs that can be answered.
spec fn can_be_followed(needs: [u32], endings: [Ending], context: Context) -> Bool {
  (every path, ending in endings { start_of(endings, path) <= ending.at <= needs.size })
    and can_answer_all(needs, context)
}

spec fn can_answer_all(needs: [u32], context: Context) -> Bool {
  every number in needs { context.program.can_answer(number / 2, context.catalog) }
}

// Each path accepts what the code that it was copied from does.
spec fn are_linked(needs: [u32], endings: [Ending], jumps: [u32], context: Context) -> Bool {
  can_be_followed(needs, endings, context)
    and endings.size == jumps.size
    and start_of(endings, endings.size) == needs.size
    and every truths: Truths {
      every path, jump in jumps {
        accepted_at(needs, endings, path, truths)
          == accepted_from(context.program.code, jump, truths)
      }
    }
}

// What has been accepted since `before` is just what the first `count` paths accept.
spec fn Interpreter.has_followed(self, count: Int, before: [u32], catalog: Catalog) -> Bool {
  every truths: Truths {
    every campaign: Campaign {
      if @answers.allow(truths, catalog) {
        @accepted.numbers().has(campaign)
          == (before.has(campaign) or any path in 0..count {
            accepted_at(@needs.numbers(), @endings, path, truths) == campaign
          })
      }
    }
  }
}

// The code from `start` to `end` is all branches, and their needs have been added to `before`.
spec fn has_copied(
  needs: [u32],
  before: [u32],
  code: [bytecode.Instruction],
  start: Int,
  end: Int,
) -> Bool {
  0 <= start <= end
    and needs.size == before.size + end - start
    and before.is_prefix_of(needs)
    and every at in before.size..needs.size {
      code.get(start + at - before.size) is some(branch)
        and not branch.is_accept()
        and needs[at] == branch.need().number
    }
}

proof fn copy_needs_the_same(
  needs: [u32],
  before: [u32],
  code: [bytecode.Instruction],
  start: Int,
  end: Int,
) {
  require has_copied(needs, before, code, start, end)
  decreases end - start
  claim every truths: Truths {
    accepted_from(code, start, truths)
      == if are_met(needs, before.size, needs.size, truths) {
        accepted_from(code, end, truths)
      } else {
        none
      }
  }

  if start < end {
    copy_needs_the_same(needs, needs[..before.size + 1], code, start + 1, end)
  }
}

proof fn linked_paths_stand_for_rows<T: Owned + Copy>(stages: Interpreter<T>, context: Context) {
  require are_split(stages.open_rows.numbers(), stages.accepted.numbers(), stages.jumps.numbers())
  require are_linked(stages.needs.numbers(), stages.endings, stages.jumps.numbers(), context)
  claim every truths: Truths {
    every campaign: Campaign {
      is_linked = any path in 0..stages.endings.size {
        accepted_at(stages.needs.numbers(), stages.endings, path, truths) == campaign
      }

      (stages.accepted.numbers().has(campaign) or is_linked)
        == any bits in stages.open_rows.numbers() {
          accepted_by_row(bits, context.program.code, truths) == campaign
        }
    }
  }

  prove every bits in stages.open_rows.numbers() {
    if bits % 2 == 1 {
      stages.accepted.numbers().has(bits / 2)
    } else {
      stages.jumps.numbers().has(bits / 2)
    }
  } by {
    half_is_kept(stages.accepted.numbers(), stages.open_rows.numbers(), bits / 2, 1)
    half_is_kept(stages.jumps.numbers(), stages.open_rows.numbers(), bits / 2, 0)
  }

  prove every jump in stages.jumps.numbers() {
    any bits in stages.open_rows.numbers() { bits % 2 == 0 and bits / 2 == jump }
  }
}
