// Requests to backers for more money, as the pledge server lists them.
import json { Json }
import ./units { Amount, Name }

// Only an open one can change, and none is ever removed.
pub type State = open | paid | cancelled

pub data TopUp is Json { id: Name, pledge: Name, amount: Amount, status: State }

pub spec fn open_for(pledge: Name, top_ups: [TopUp]) -> [TopUp] {
  top_ups.filter(top_up => top_up.status is :open).filter(top_up => top_up.pledge == pledge)
}

pub fn open_by_pledge(top_ups: [TopUp]) -> Map<Name, List<TopUp>> {
  claim every pledge: Name { (result.get(pledge) else []) == open_for(pledge, top_ups) }

  top_ups.filter(top_up => top_up.status is :open).group_by(top_up => top_up.pledge)
}
