// The refusal of a request whose body names something that doesn't exist.
import error

// A case's name is part of the code that clients get, as in `unknown_kit`.
pub table Kind | message: Literal {
  layout       | "there's no such layout"
  option       | "the layout has no such option"
  choice       | "it has no such choice"
  kit          | "there's no such kit"
  set          | "you have no such set"
  tolerance    | "there's no such tolerance"
}

// `field` is where the body names it.
pub fn refusal(kind: Kind, field: Str) -> error.Error {
  error.with_field(error.new(422, "{kind.message}", code: "unknown_{kind}"), field)
}
