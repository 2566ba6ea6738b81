// Who a token belongs to.
part of access

// The library knows each of these by its number. The admin manages accounts, and has no special
// access to projects.
pub type Rank = user | admin

pub const admin_name: Str = "admin"

// An account, and the hash of the token that it signed in with. The admin's isn't stored.
pub type User { pub readonly account: Text, token_hash: [u8; 32]? }

data TokenOwner is Row { name: Text }

// The admin's token is a setting. Every other is stored, as its hash.
pub fn sign_in(request: http.SignInRequest, admin_token: keys.Key) -> auth.SignIn<User> {
  proof = auth.verify_key("ADMIN_TOKEN", request.bearer(), admin_token) catch e {
    return auth.key_unavailable(e)
  }

  if proof is not none {
    return auth.by_proof_lookup_with_id<User>(
      proof,
      _ => :found(User { account: admin_name, token_hash: none }, Int(Rank.admin)),
      user => copy user.account,
    )
  }

  auth.by_hash_with_id<User>(
    request.bearer(),
    hash => {
      owner = Accounts.whole().find_by_token<TokenOwner>("token_hash", hash) else return :unknown
      :found(User { account: owner.name, token_hash: hash }, Int(Rank.user))
    },
    user => copy user.account,
  )
}

// A client can hold back its body, even a GET's, and a write waits for its turn. So each caller's
// `admit` calls this, and it's called again after any wait for a lock.
fn check_still_signed_in(edit tx: Tx, user: User) {
  hash = user.token_hash else return
  if tx.one<Text>("select name from {Accounts.rows()} where token_hash = {hash}") is none {
    fail error.new(401, code: "token_replaced")
  }
}
