// What a search is asked for. A change to any of it takes just a rerun, on the same study.
import ../reading/settings { Settings }
import ../rules/choices { Choices }
import ./box_limit { BoxLimit }

pub data Request { choices: Choices, limit: BoxLimit? }

pub fn Request.new(choices: Choices, settings: Settings) -> Request {
  Request { choices, limit: box_limit.set_in(settings) }
}

// A limit of 14 in is the same as one of 35.56 cm.
pub fn Request.is_same_as(self, other: Request) -> Bool {
  claim if result {
    @choices.is_same_as(other.choices)
      and (@limit is none) == (other.limit is none)
      and (@limit?.units != other.limit?.units or @limit == other.limit)
  }

  @choices.is_same_as(other.choices) and @limit?.micrometers() == other.limit?.micrometers()
}
