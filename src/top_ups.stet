// Requests to backers for more money, as the pledge server lists them.
import json { Json }
import web
import ./units { Amount, Name }

// Only an open one can change, and none is ever removed.
pub type State = open | paid | cancelled

pub data TopUp is Json { id: Name, pledge: Name, amount: Amount, status: State }
pub data NewTopUp is Json { id: Name, pledge: Name, amount: Amount }

pub spec fn open_for(pledge: Name, top_ups: [TopUp]) -> [TopUp] {
  top_ups.filter(top_up => top_up.status is :open).filter(top_up => top_up.pledge == pledge)
}

pub fn open_by_pledge(top_ups: [TopUp]) -> Map<Name, List<TopUp>> {
  claim every pledge: Name { (result.get(pledge) else []) == open_for(pledge, top_ups) }

  top_ups.filter(top_up => top_up.status is :open).group_by(top_up => top_up.pledge)
}

// It has to go in a path if it's ever cancelled, whatever the pledge is called.
pub fn id_of(pledge: Name, number: Int) -> Name { "shipping-{web.path_safe(pledge)}-{number}" }

// The server refuses an id that's taken, and that's all that stops a backer from being asked twice.
// So every run takes the pledge's first free number, whatever the amount. A run that has missed
// another's top-up, even one that was still on its way, then picks a number that's been used.
pub fn next_number(pledge: Name, taken: Set<Name>) -> Int {
  claim result >= 1 and not taken.has(id_of(pledge, result))
  claim every earlier in 1..result { taken.has(id_of(pledge, earlier)) }

  var number = 1
  while taken.has(id_of(pledge, number)) { number += 1 }
  number
}

// Two runs have each seen some of the ids that are taken now, and the second has used its own. If
// the first one's is still free, so that the server would accept it, it knew of the second's.
pub proof fn a_free_id_has_missed_nothing(
  pledge: Name,
  first: Set<Name>,
  second: Set<Name>,
  now: Set<Name>,
) {
  require every id in second { now.has(id) }
  claim if now.has(id_of(pledge, next_number(pledge, second)))
      and not now.has(id_of(pledge, next_number(pledge, first))) {
    first.has(id_of(pledge, next_number(pledge, second)))
  }
}
