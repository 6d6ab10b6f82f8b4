// How far an alert's email has got, and the steps by which tries move it on.
//
// An alert is marked `unconfirmed` just before the relay gets the line that completes its email,
// and only a `waiting` alert can be marked. The mark is only undone by the try that made it, once
// that knows that the relay didn't take the email. It then leaves the alert `waiting`, or `failed`
// for staff to retry. So a crash or a lost reply at that moment may lose an email, but can't repeat
// one.
import json { Json }
import sql { Row }

pub type Delivery =
  | waiting
  | unconfirmed  // The relay may have taken it.
  | sent
  | canceled  // Every search that matched was deleted first.
  | failed    // The relay refused it, or didn't take it in time.

pub Delivery is Json, Row

pub type Ending = Delivery where it is :sent | :canceled | :failed

// Each try has a random `mark`, which tells it from any other.
pub data Progress is Row { delivery: Delivery, mark: Text? }

pub type Step =
  | mark(Text)         // The try may only complete its email if this changes the alert.
  | defer(mark: Text)  // The relay didn't take it.
  | end(Ending, mark: Text?)
  | retry  // Staff ask for a failed email to be tried again.

pub fn Progress.after(self, step: Step) -> Progress {
  // An email that's owed can always be tried, and is owed again if the relay didn't take it.
  claim if step is :mark(_) { (result != self) == (@delivery == :waiting) }
  claim if step is :defer(mark) and @mark == mark { result.delivery == :waiting }
  claim if step is :retry and @delivery == :failed { result.delivery == :waiting }

  // An alert only shows an ending that a try reported, and then nothing changes it, except that a
  // failed one can be retried. A retry changes no other.
  claim if result != self and result.delivery is :sent | :canceled | :failed {
    step is :end(ending, _) and ending == result.delivery and result.mark is none
  }

  claim if @delivery != :waiting and @mark is none {
    result == self or (step is :retry and @delivery == :failed)
  }

  claim if step is :retry and @delivery != :failed { result == self }

  match step {
    :mark(mark) if @delivery == :waiting => Progress { delivery: :unconfirmed, mark }
    :defer(mark) if @mark == mark => Progress { delivery: :waiting, mark: none }
    :end(delivery, mark)
      if @delivery == :waiting or (mark is not none and @mark == mark) => Progress {
        delivery,
        mark: none,
      }
    :retry if @delivery == :failed => Progress { delivery: :waiting, mark: none }
    else => self
  }
}

// The proof that an alert is emailed at most once. Nothing calls it.
//
// `steps` are those that were saved for one alert, by any number of tries and retries in any order.
// A try that crashed just has no later step. `taken` has the marks of the tries whose email the
// relay takes, if they get to complete it. delivery.stet proves that a try only defers, or fails
// under its mark, if the relay didn't.
pub fn count_emails(steps: [Step], taken: Set<Text>) -> Int {
  proved require every step in steps {
    if step is :defer(mark) | :end(:failed, some(mark)) { not taken.has(mark) }
  }

  claim result <= 1

  var progress = Progress { delivery: :waiting, mark: none }, count = 0
  for step in steps {
    invariant count == 0
      or (count == 1
        and progress.delivery is not (:waiting | :failed)
        and if progress.mark is some(mark) { taken.has(mark) })

    next = progress.after(step)
    if step is :mark(mark) and next != progress and taken.has(mark) { count += 1 }
    progress = next
  }

  count
}
