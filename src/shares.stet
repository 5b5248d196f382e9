// Who would receive a life plan's payout, and how much of it each would get.
import error
import json { Json }
import ./offer { Amount, Redistribution, Usd }

pub type Percent = Decimal(2)
pub type Portion = Percent where 0 < it <= 100, "must be over 0 and at most 100"

pub type Payee = member(Int) | estate
pub Payee is Json

pub data Share { payee: Payee, percent: Portion }
pub Share is Json

pub type Shares { pub readonly list: List<Share>, pub readonly needs_confirmation: Bool }
  // Rule 4.
  claim @list.sum(share => share.percent) == 100

  // Rule 5. Whatever moves the shares raises the flag, and only confirming lowers it.
  claim every method except [confirm] {
    if @list != old @list or old @needs_confirmation { @needs_confirmation }
  }

pub fn Shares.new(list: [Share], needs_confirmation: Bool = false) -> Shares {
  claim if succeeds {
    result.list == list and result.needs_confirmation == needs_confirmation
  }

  if list.sum(share => share.percent) != 100 {
    fail error.bad_request("The shares have to total exactly 100 percent.", code: "shares_not_100")
  }

  if Set.of(list.map(share => share.payee)).size != list.size {
    fail error.bad_request("A beneficiary can have only one share.", code: "repeated_beneficiary")
  }

  Shares { list: copy list, needs_confirmation }
}

pub fn Shares.pays(self, payee: Payee) -> Bool { @list.any(share => share.payee == payee) }

pub fn Shares.flag(edit self) { @needs_confirmation = true }

pub fn Shares.confirm(edit self) {
  claim @list == old @list

  @needs_confirmation = false
}

// Divides a member's share among the other beneficiaries, or leaves it to the estate if there are
// none.
pub fn Shares.remove(edit self, member_id: Int, rule: Redistribution) {
  claim not @pays(:member(member_id))
  claim if not (old self).pays(:member(member_id)) { self == old self }

  // Nobody else loses by it, and nobody whom the employee didn't name gains.
  claim every was in old @list {
    was.payee == :member(member_id)
      or any now in @list { now.payee == was.payee and now.percent >= was.percent }
  }

  claim every now in @list {
    (old self).pays(now.payee) or (now.payee is :estate and @list.size == 1)
  }

  if not @pays(:member(member_id)) { return }
  others = @list.filter(share => share.payee != :member(member_id))
  @list = if others.is_empty() {
    [Share { payee: :estate, percent: 100 }]
  } else {
    topped_up(others, rule)
  }

  @needs_confirmation = true
}

fn topped_up(list: [Share], rule: Redistribution) -> List<Share> {
  proved require not list.is_empty() and list.sum(share => share.percent) <= 100
  claim result.sum(share => share.percent) == 100 and result.size == list.size
  claim every i, share in result {
    share.payee == list[i].payee and share.percent >= list[i].percent
  }

  freed = Percent(100) - list.sum(share => share.percent)
  weights = match rule {
    :proportional => weights_of(list)
    :equal => List.filled(list.size, 1)
  }

  extras = freed.split_by_weights(weights) else panic("every weight is positive")
  List.filled_by(list.size, i => Share {
    payee: list[i].payee,
    percent: list[i].percent + extras[i],
  })
}

// Adds a beneficiary, and shrinks the other shares in proportion to make room.
pub fn Shares.add(edit self, new: Share) {
  claim if succeeds {
    @list.has(new) and every was in old @list { @pays(was.payee) }
  }

  if @pays(new.payee) {
    fail error.conflict("They have a share already.", code: "already_beneficiary")
  }

  shrunk = (Percent(100) - new.percent).split_by_weights(weights_of(@list))
    else panic("every weight is positive")
  if shrunk.any(percent => percent <= 0) {
    fail error.conflict("That would leave another beneficiary with nothing.", code: "no_room")
  }

  @list =
    List.filled_by(@list.size, i => Share { payee: @list[i].payee, percent: shrunk[i] }) + [new]
  @needs_confirmation = true
}

// What each beneficiary would receive, in the order of `list`.
pub fn Shares.payouts(self, total: Amount) -> List<Usd> {
  claim result.size == @list.size and result.sum() == total
  claim every at, payout in result {
    -10_000 < payout.units * 10_000 - total.units * @list[at].percent.units < 10_000
  }

  Usd(total).split_by_weights(weights_of(@list)) else panic("every weight is positive")
}

fn weights_of(list: [Share]) -> List<Int> { list.map(share => share.percent.units) }
