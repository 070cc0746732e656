// The technicians' tokens, which have to be too long to guess.
import json
import settings
import server/config

const min_token_size = 16

pub fn from_env() -> config.Tokens {
  // This checks the setting's form, but only warns of a short token, and keeps just the hashes.
  tokens = config.tokens_from_env("TOKENS")
  if not (settings.secret("TOKENS") is some(setting) and are_all_long(setting.expose())) {
    fail config.exit_error(2, "each token in TOKENS needs at least {min_token_size} bytes")
  }

  tokens
}

// The setting is `name:token` pairs with commas between them, or a JSON object from tokens to
// names.
fn are_all_long(setting: Str) -> Bool {
  if setting.trim_start().starts_with("\{") {
    names = json.try_decode<Map<Text, Text>>(setting) else return false
    names.all((token, _) => token.size >= min_token_size)
  } else {
    setting.split(',').all(pair => pair.cut(':').1 is some(token) and token.size >= min_token_size)
  }
}

expect are_all_long("\{}")
expect are_all_long(`{"a token, with a \" in it": "ann"}`)
expect not are_all_long(`{"1234": "a name of over 16 bytes"}`)
