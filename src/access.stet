// Who may call. A route that takes `Staff` is for the office, and one that takes `SignedIn` is for
// field agents too.
import server/auth
import server/config
import server/http

pub const office_role = 1

pub type Callers { office: config.Tokens, agents: config.Tokens }

pub fn Callers.from_env() -> Callers {
  Callers {
    office: config.tokens_from_env("OFFICE_TOKENS"),
    agents: config.tokens_from_env("AGENT_TOKENS"),
  }
}

pub fn Callers.sign_in(self, request: http.SignInRequest) -> auth.SignIn<Text> {
  if auth.verify_token(request.bearer(), @office) is some(proof) {
    return auth.by_proof(proof, office_role)
  }

  auth.by_token(request.bearer(), @agents)
}
