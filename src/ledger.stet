// The yard's folder: rules.csv, which the yard writes, and ledger.csv, which holds every record.
import io
import time
import ./records { Record }
import ./replayed
import ./service_rules { Rules }
import ./sheet { refusal }
import ./yard { Yard }

// Withdrawals come first, so a file can be withdrawn whole and sent again with one row mended.
pub data Batch { withdrawn: Set<Record>, added: Set<Record> }

// What a batch did. `before` is none if the ledger had stopped fitting the rules or the date, which
// mustn't prevent the batch that mends it.
pub data Receipt {
  before: Yard?,
  after: Yard,
  added: Int,
  known: Int,
  withdrawn: Int,
  taken_out: List<Record>,  // Those that weren't put back, in the order they took effect.
}

pub data NotSaved { cause: io.Error }

// A save replaces the ledger whole, so a reader needs no lock.
pub fn load(folder: Path, today: time.Date) -> Yard {
  // The answer is for the rules and all the records that were read.
  claim if succeeds {
    any yard.replay(_, _, _) returned state { identical(state, result) }
  }

  claim before yard.replay(rules, history, day) {
    (any read_rules(_) returned found { identical(found, rules) })
      and (any read_history(_) returned found { found == history })
      and day == today
  }

  claim if succeeds { replayed.starts_no_clock_after(result, today) }

  yard.replay(read_rules(folder), read_history(folder), today)
}

// Keeps all of the batch, or none of it.
pub fn record(folder: Path, batch: Batch, today: time.Date) -> Receipt {
  claim before save(_, saved) {
    any read_rules(_) returned rules { yard.replay(rules, saved, today) returned _ }
  }

  claim if succeeds { save returned _ }

  // One write holds the whole change, and no record is lost but those that are withdrawn.
  claim never uses files except [files.read, io.lock, save]
  claim save.calls.size <= 1
  claim before read_history(_) { io.lock returned _ }
  claim before save(_, saved) {
    (any read_history(_) returned earlier { is_merged(saved, earlier, batch) })
      or (read_history failed io.Error { reason: :missing, .. } and saved == batch.added)
  }

  // The receipt has just the records that left the ledger, in order of effect.
  claim if succeeds {
    every save(_, saved) returned _ {
      every read_history(_) returned earlier {
        every each: Record {
          result.taken_out.has(each) == (earlier.has(each) and not saved.has(each))
        }
      }
    }
  }

  claim if succeeds {
    every i in 0..result.taken_out.size {
      every j in i + 1..result.taken_out.size {
        records.may_precede(result.taken_out[i], result.taken_out[j])
      }
    }
  }

  // Its two yards are those of the ledger that was read, and of the one that was saved.
  claim if succeeds and result.before is some(was) {
    any yard.replay(_, history, _) returned state {
      identical(state, was)
        and ((any read_history(_) returned earlier { earlier == history })
          or (read_history failed io.Error { reason: :missing, .. } and history.is_empty()))
    }
  }

  claim if succeeds {
    any yard.replay(_, history, _) returned state {
      identical(state, result.after) and any save(_, saved) returned _ { saved == history }
    }
  }

  _lock = io.lock("{folder}/")
  rules = read_rules(folder)
  earlier = read_history(folder) catch io.Error { reason: :missing, .. } { Set<Record>() }
  if batch.withdrawn.difference(earlier).keys().first() is some(absent) {
    fail refusal("{absent}: that isn't in the ledger, so it can't be withdrawn")
  }

  kept = earlier.difference(batch.withdrawn)
  history = kept.union(batch.added)
  after = yard.replay(rules, history, today)
  save(folder, history)

  added = history.size - kept.size
  Receipt {
    before: replay_if_valid(rules, earlier, today),
    after,
    added,
    known: batch.added.size - added,
    withdrawn: batch.withdrawn.size,
    taken_out: records.in_order_of_effect(earlier.difference(history)),
  }
}

spec fn is_merged(saved: Set<Record>, earlier: Set<Record>, batch: Batch) -> Bool {
  every each: Record {
    saved.has(each)
      == (batch.added.has(each) or (earlier.has(each) and not batch.withdrawn.has(each)))
  }
}

fn replay_if_valid(rules: Rules, history: Set<Record>, today: time.Date) -> Yard? {
  yard.replay(rules, history, today) catch _ { none }
}

fn save(folder: Path, history: Set<Record>) {
  claim never uses files except [io.save]
  claim io.save.calls.size <= 1
  claim if succeeds { io.save returned _ }
  claim before io.save(_, contents) {
    contents == records.format(records.in_order_of_effect(history)).bytes
  }

  io.save("{folder}/ledger.csv", records.format(records.in_order_of_effect(history))) catch cause {
    fail NotSaved { cause }
  }
}

fn read_rules(folder: Path) -> Rules {
  text = io.read_text("{folder}/rules.csv")
  service_rules.parse(text) catch e { fail refusal("rules.csv: {e.message}") }
}

fn read_history(folder: Path) -> Set<Record> {
  // A ledger that can't be read never passes for a shorter one, which `record` would then save.
  claim if succeeds {
    any io.read_text(_) returned text {
      any records.parse(parsed, _) returned rows { parsed == text and result == Set.of(rows) }
    }
  }

  text = io.read_text("{folder}/ledger.csv")
  Set.of(records.parse(text) catch e { fail refusal("ledger.csv: {e.message}") })
}
