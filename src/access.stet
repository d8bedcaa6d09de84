// Who may call what. Players don't sign in, and everyone else sends a bearer token.
import server/auth
import server/config
import server/http

pub const builder_role = 1

// A release manager may also do all that a build machine may.
pub const manager_role = 2

pub type Tokens { builders: config.Tokens, managers: config.Tokens }

pub fn Tokens.from_env() -> Tokens {
  Tokens {
    builders: config.tokens_from_env("BUILDER_TOKENS"),
    managers: config.tokens_from_env("MANAGER_TOKENS"),
  }
}

pub fn Tokens.sign_in(self, request: http.SignInRequest) -> auth.SignIn<Text> {
  if auth.verify_token(request.bearer(), @managers) is some(manager) {
    return auth.by_proof(manager, manager_role)
  }

  auth.by_proof(auth.verify_token(request.bearer(), @builders), builder_role)
}
