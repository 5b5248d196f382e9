// Member 1 has the first share, and so on.
fn among(percents: [Portion]) -> Shares {
  Shares.new(List.filled_by(percents.size, i => Share {
    payee: :member(i + 1),
    percent: percents[i],
  }))
}

fn Shares.percents(self) -> Text { @list.map(share => "{share.percent}").join(" ") }

test "shares that don't total 100, or that name someone twice, are refused" {
  expect among([33.33, 33.33, 33.33]) fails error.Error { status: 400, .. }
  expect among([50, 50.01]) fails error.Error { status: 400, .. }
  expect among([]) fails error.Error { status: 400, .. }
  half = Share { payee: :estate, percent: 50 }
  expect Shares.new([half, half]) fails error.Error { status: 400, .. }
}

test "a removed share is divided by the employer's rule" {
  var proportional = among([50, 30, 20]), equal = among([50, 30, 20])
  proportional.remove(1, :proportional)
  equal.remove(1, :equal)
  expect proportional.percents() == "60.00 40.00" and proportional.needs_confirmation
  expect equal.percents() == "55.00 45.00" and equal.needs_confirmation
}

test "a hundredth that can't be divided goes to the earlier beneficiary" {
  var shares = among([25, 25, 25, 25])
  shares.remove(2, each(Redistribution.all))
  expect shares.percents() == "33.34 33.33 33.33"
  expect shares.payouts(0.10) == [0.04, 0.03, 0.03]
}

test "the last beneficiary's share goes to the estate" {
  var shares = among([100])
  shares.remove(1, each(Redistribution.all))
  expect shares.list == [Share { payee: :estate, percent: 100 }] and shares.needs_confirmation
}

test "a new beneficiary shrinks the others, but never to nothing" {
  var shares = among([60, 40])
  expect shares.add(Share { payee: :member(3), percent: each(100, 99.99) }) fails error.Error {
    status: 409,
    ..,
  }

  expect shares.add(Share { payee: :member(2), percent: 10 }) fails error.Error { status: 409, .. }
  shares.add(Share { payee: :member(3), percent: 25 })
  expect shares.percents() == "45.00 30.00 25.00" and shares.needs_confirmation
}
