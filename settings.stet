// How cautious a job is.

// Zero means no limit.
pub type Limit = Int where it >= 0

pub data Policy {
  // How many machines of a type a wave may hold for each of its sound ones.
  growth: Limit = 0,
  // How many casualties of a type halt it.
  casualty_limit: Limit = 0,
}

pub data KindPolicy { kind: Text, policy: Policy }

pub data Settings {
  default_policy: Policy = Policy {},
  // This is a list since Go can't build a Map.
  kind_policies: List<KindPolicy> = [],
  // How many casualties of all types together halt the job.
  casualty_limit: Limit = 0,
  // Whether each wave needs a yes from the operator.
  asks_operator: Bool = false,
}

pub fn Settings.policy_for(self, kind: Text) -> Policy {
  // A type's own policy replaces the default whole, and no other type's has any say.
  claim if any own in @kind_policies { own.kind == kind } {
    any own in @kind_policies { own.kind == kind and own.policy == result }
  } else {
    result == @default_policy
  }

  @kind_policies.first_where(own => own.kind == kind)?.policy else @default_policy
}

pub spec fn is_reached(limit: Limit, casualties: [Text]) -> Bool {
  limit != 0 and casualties.size >= limit
}
