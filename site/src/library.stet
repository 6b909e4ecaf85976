// The protocols that a new batch can follow, in practice and on the real bench alike.
import ./rules/examples
import ./rules/protocol { Protocol }

import storage

live saved = storage.slot("protocols", examples.all(), area: :unsent)

pub live protocols: List<Protocol> = @saved.value
