fn after_all(steps: [Step]) -> Delivery {
  var progress = Progress { delivery: :waiting, mark: none }
  for step in steps { progress = progress.after(step) }
  progress.delivery
}

expect after_all([:mark("a"), :end(:sent, "a")]) == :sent
expect after_all([:mark("a"), :defer("a"), :mark("b"), :end(:failed, "b")]) == :failed
expect after_all([:end(:canceled, none), :mark("a")]) == :canceled
expect after_all([:mark("a"), :end(:failed, "a"), :retry, :mark("b"), :end(:sent, "b")]) == :sent

test "a try that was overtaken leaves the other's mark alone" {
  late: Step = each(:mark("b"), :defer("b"), :end(:failed, "b"), :end(:canceled, none), :retry)
  expect after_all([:mark("a"), late]) == :unconfirmed
  expect after_all([:mark("a"), late, :end(:sent, "a"), late]) == :sent
}

expect count_emails([:mark("a"), :defer("a"), :mark("b"), :mark("c")], Set.of(["b", "c"])) == 1
