# The product comes first. Each entry says what it includes, and how.
product lantern
  copied: tiny-json
  linked: renderer, storage
  build-only: compiler

component renderer
  license: MIT OR Apache-2.0
  copied: glyphs

component glyphs
  license: GPL-2.0-only OR GPL-3.0-only

component storage
  license: Apache-2.0 AND (MIT OR GPL-2.0-only)
  linked: runtime, tiny-json

component runtime
  license: GPL-2.0-only WITH Classpath-exception-2.0

component tiny-json
  license: MIT

component compiler
  license: GPL-3.0-only
