// What stays true of the answers as a request goes on.

part of answers

// These could be the truths of the current request, for all that has been run so far.
pub spec fn Answers.allow(self, truths: Truths, catalog: Catalog) -> Bool {
  catalog.allows(truths) and @history.allows(truths)
}

spec fn is_permit(permit: Int, protectors: [Need], slot_count: Int) -> Bool {
  permit
    == if protectors.size == 1 {
      protectors[0].slot()
    } else {
      slot_count + Int(protectors.size > 1)
    }
}

// This holds between requests too.
pub spec fn Answers.fit(self, catalog: Catalog) -> Bool {
  slot_count = catalog.inputs.all.size
  @slots.size == slot_count + 2
    and @slots[slot_count] == passed
    and @slots[slot_count + 1] == unknown
    and @entries.size == catalog.test_count
    and @first_answers.size == catalog.test_count
    and @history.protectors == catalog.inputs.all[..catalog.test_count]
    and (every test, entry in @entries {
      identical(entry.test, @history.tests[test])
        and is_permit(entry.permit, catalog.inputs.all[test], slot_count)
    })
    and (every group in @answered_groups { catalog.test_count <= group < slot_count })
    and every group in catalog.test_count..slot_count {
      @slots[group] == unknown or any each in @answered_groups { each == group }
    }
}

pub spec fn Answers.are_prepared_for(self, scanned: [Leader]) -> Bool {
  every test, answer in @first_answers {
    answer == if any leader in scanned { leader.need.slot() == test } { failed } else { unknown }
  }
}

// The test is taken to have failed, though the scan hasn't reached it yet.
pub spec fn Answers.is_presumed(self, test: Int) -> Bool {
  0 <= test < @first_answers.size
    and @first_answers[test] == failed
    and not has_run(@history.runs, test)
}

// Each answer is unknown, presumed or right.
pub spec fn Answers.are_sound(self, catalog: Catalog) -> Bool {
  @fit(catalog)
    and (every answer in @slots { answer <= unknown })
    and (every test in 0..catalog.test_count {
      (if @slots[test] == unknown { not has_run(@history.runs, test) })
        and (if @slots[test] == passed { has_passed(@history.runs, test) })
        and (if @is_presumed(test) { @slots[test] == failed })
    })
    and every truths: Truths {
      every slot in 0..catalog.inputs.all.size {
        if @allow(truths, catalog) and @slots[slot] != unknown and not @is_presumed(slot) {
          (@slots[slot] == passed) == truths.is_true(slot)
        }
      }
    }
}

// The scan is over, so each answer is unknown or right.
pub spec fn Answers.are_right(self, catalog: Catalog) -> Bool {
  @are_sound(catalog) and every test in 0..catalog.test_count { not @is_presumed(test) }
}

pub spec fn Answers.are_ready(self, context: Context) -> Bool {
  @are_right(context.catalog) and @are_idle() and context.program.can_run(context.catalog)
}

pub spec fn Answers.are_idle(self) -> Bool { @calls.size == 0 }

pub spec fn Answers.follow(self, before: Answers<T>) -> Bool { @history.follows(before.history) }

spec fn Answers.have_answered(self, slot: Int, answer: Answer, catalog: Catalog) -> Bool {
  @are_right(catalog)
    and 0 <= slot < catalog.inputs.all.size
    and @slots[slot] == answer
    and answer != unknown
}

// What's left of the call's routine decides its group.
spec fn Answers.is_under_way(self, call: Call, context: Context) -> Bool {
  context.catalog.test_count <= call.group < context.catalog.inputs.all.size
    and every truths: Truths {
      if @allow(truths, context.catalog) {
        truths.is_true(call.group)
          == (accepted_from(context.program.code, call.at, truths) is not none)
      }
    }
}

// There's an answer for each of the first tests, which is unknown or right.
pub spec fn are_right_so_far<T: Owned + Copy>(answers: [Answer], known: History<T>) -> Bool {
  (every test, answer in answers {
    if answer == passed { has_passed(known.runs, test) }
  })
    and every tests: Truths {
      every test, answer in answers {
        if known.allows(tests) and answer != unknown { (answer == passed) == tests.is_true(test) }
      }
    }
}

// The same, and no other test has run.
pub spec fn are_answers<T: Owned + Copy>(answers: [Answer], known: History<T>) -> Bool {
  are_right_so_far(answers, known)
    and every each in known.runs { each.slot < answers.size and answers[each.slot] != unknown }
}
