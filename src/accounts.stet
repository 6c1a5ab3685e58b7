// The admin adds accounts, and hands out their tokens.
import error
import json { Json }
import server/auth
import server/db { Tx }
import server/http { Staff }
import server/verbs { Verbs }
import ./access

// A token is never stored, so a retry can't be sent the same one.
pub fn add_routes(edit router: http.Router<Text>) {
  router.change("POST /accounts", add_account, key: :ignored)
  router.change("POST /accounts/:handle/token", replace_token, key: :ignored)
}

pub type Handle = Text
  where 1 <= it.size <= 40 and it.bytes.all(byte => byte is 'a'..='z' | '0'..='9' | '-' | '_'),
    "must be 1 to 40 lower-case letters, digits, hyphens or underscores"

data NewAccount is Json { handle: Handle }

fn add_account(admin: Staff<Text>, edit tx: Tx, new: NewAccount) -> http.Response {
  token = auth.new_token()
  added = tx.execute_and_count("""
    insert into {access.accounts_for_admin(admin)} (handle, token_hash)
    values ({new.handle}, {token.hash}) on conflict (handle) do nothing
    """)
  if added == 0 {
    fail error.conflict("That handle is taken.", code: "handle_taken")
  }

  http.json_with_token(201, "token", token)
}

// The account's last token stops working.
fn replace_token(admin: Staff<Text>, edit tx: Tx, handle: Handle) -> http.Response {
  token = auth.new_token()
  tx.must_change("""
    update {access.accounts_for_admin(admin)} set token_hash = {token.hash} where handle = {handle}
    """)
  http.json_with_token(201, "token", token)
}
