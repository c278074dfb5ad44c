# This table only shows the format. It's simplified, and it isn't legal advice.

obligation keep-notice
  means: ship the copyright and license notices
  passes: copied, linked

obligation patent-terms
  means: accept the patent termination clause
  passes: copied, linked

obligation gpl2-copyleft
  means: release the whole work under GPL version 2
  passes: copied, linked

obligation gpl2-copyleft-if-copied
  means: release the work that it's copied into under GPL version 2
  passes: copied

obligation gpl3-copyleft
  means: release the whole work under GPL version 3
  passes: copied, linked

license MIT
  imposes: keep-notice
  conflicts: gpl2-copyleft, gpl2-copyleft-if-copied, gpl3-copyleft

license Apache-2.0
  imposes: keep-notice, patent-terms
  conflicts: gpl2-copyleft, gpl2-copyleft-if-copied, gpl3-copyleft

license GPL-2.0-only
  imposes: keep-notice, gpl2-copyleft
  conflicts: patent-terms, gpl3-copyleft

license GPL-3.0-only
  imposes: keep-notice, gpl3-copyleft
  conflicts: gpl2-copyleft, gpl2-copyleft-if-copied

# With no 'conflicts' line, this can be a component's license but isn't assessed as a candidate.
license GPL-2.0-only WITH Classpath-exception-2.0
  imposes: keep-notice, gpl2-copyleft-if-copied
