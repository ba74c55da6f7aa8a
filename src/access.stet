// Who is calling, and what they may do.
import codec
import server/auth
import server/config
import server/http { SignedIn }
import server/verbs
import ./state { database }

// An operator may do all that a maintainer may. A controller may only report for its own pump.
const controller_role = 0
const maintainer_role = 1
pub const operator_role = 2

pub type Maintainer = verbs.HasRole<Text, maintainer_role>
pub type Operator = verbs.HasRole<Text, operator_role>

pub type StaffTokens { operators: config.Tokens, maintainers: config.Tokens }

pub fn StaffTokens.from_env() -> StaffTokens {
  StaffTokens {
    operators: config.tokens_from_env("OPERATOR_TOKENS"),
    maintainers: config.tokens_from_env("MAINTAINER_TOKENS"),
  }
}

pub fn sign_in(staff: StaffTokens, request: http.SignInRequest) -> auth.SignIn<Text> {
  if auth.verify_token(request.bearer(), staff.operators) is some(proof) {
    return auth.by_proof(proof, operator_role)
  }

  if auth.verify_token(request.bearer(), staff.maintainers) is some(proof) {
    return auth.by_proof(proof, maintainer_role)
  }

  auth.by_hash(request.bearer(), hash => {
    ((bank, pump), _) =
      database.state().keys.find(it => it.hash, codec.hex(hash)) else return :unknown
    :found(controller_id(bank, pump), controller_role)
  })
}

pub fn controller_id(bank: Str, pump: Str) -> Text { "pump:{bank}/{pump}" }
