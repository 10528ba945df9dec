// The keys that earlier releases gave documents. No new document gets one, but a stored key is
// never rewritten, so src/lookup.stet still has to look for them.
import unicode
import ./identities { DocumentKey, Identity }
import ./names

pub data EarlierKeys { spaced: DocumentKey, dotted: DocumentKey }

pub fn EarlierKeys.new(identity: Identity) -> EarlierKeys {
  EarlierKeys { spaced: spaced(identity), dotted: dotted(identity) }
}

// At first, a key only ignored case and the spaces at a name's ends. There were no forecasts yet.
fn spaced(identity: Identity) -> DocumentKey { identity.key_by(unicode.name_key) }

// Then it ignored all that it does today, but still told ı and İ from i.
pub fn dotted(identity: Identity) -> DocumentKey {
  identity.key_by(name => unicode.name_key(names.tidy(name)))
}
