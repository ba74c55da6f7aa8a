// Who is calling, and what they may do. A handler's first parameter is one of these types.
import server/auth
import server/config
import server/http { SignedIn }
import server/verbs

// Each role may do all that the one before it may.
const maintainer_role = 1
const operator_role = 2

pub type Maintainer = verbs.HasRole<Text, maintainer_role>
pub type Operator = verbs.HasRole<Text, operator_role>

pub type StaffTokens { operators: config.Tokens, maintainers: config.Tokens }

pub fn StaffTokens.from_env() -> StaffTokens {
  StaffTokens {
    operators: config.tokens_from_env("OPERATOR_TOKENS"),
    maintainers: config.tokens_from_env("MAINTAINER_TOKENS"),
  }
}

pub fn sign_in(staff: StaffTokens, request: http.SignInRequest) -> auth.SignIn<Text> {
  if auth.verify_token(request.bearer(), staff.operators) is some(proof) {
    return auth.by_proof(proof, operator_role)
  }

  auth.by_proof(auth.verify_token(request.bearer(), staff.maintainers), maintainer_role)
}
