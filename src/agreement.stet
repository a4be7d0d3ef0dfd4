// What the caterer may still change, now that the host is relying on the booking.
import calls
import ../share/range { Checkpoint, Guests }

const notice = 48h

fn is_near(checkpoint: Checkpoint, now: Moment) -> Bool { checkpoint.at - now < notice }

fn is_as_strict(had: Checkpoint, wanted: Checkpoint) -> Bool {
  // A host who was ready for `had` loses no time by `wanted`, and no room at any count.
  claim if result {
    had.at <= wanted.at and every count: Guests {
      wanted.limit.lowest(count) <= had.limit.lowest(count)
        and wanted.limit.highest(count) >= had.limit.highest(count)
    }
  }

  (limit, other) = (had.limit, wanted.limit)
  allows_nothing = limit.fall == 0 and limit.rise == 0
  allows_no_more =
    limit.unit == other.unit and limit.fall <= other.fall and limit.rise <= other.rise
  had.at <= wanted.at and (allows_nothing or allows_no_more)
}

// `had` and `wanted` are the coming checkpoints before and after an edit.
pub fn check_notice(had: [Checkpoint], wanted: [Checkpoint], now: Moment) {
  claim succeeds == every checkpoint in wanted {
    checkpoint.at - now >= 48h or any earlier in had { is_as_strict(earlier, checkpoint) }
  }

  // Keeping a checkpoint, or removing one, never needs notice.
  claim if every checkpoint in wanted { had.has(checkpoint) } { succeeds }

  for checkpoint in wanted {
    if is_near(checkpoint, now) and not had.any(it => is_as_strict(it, checkpoint)) {
      fail calls.invalid(
        "The checkpoint on {checkpoint.day_name()} is too soon. The host needs 48 hours' notice of one that's new, earlier or stricter."
      )
    }
  }
}
