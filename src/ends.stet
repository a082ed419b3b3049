// When something ends. An end is a `Moment?`, which is none if it never comes.

pub fn is_before(at: Moment, end: Moment?) -> Bool { not (end is some(last) and last <= at) }

pub fn sooner(a: Moment?, b: Moment?) -> Moment? {
  first = a else return b
  min(first, b else first)
}

pub fn later(a: Moment?, b: Moment?) -> Moment? { max(try a, try b) }
