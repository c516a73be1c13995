# scene

Scene transforms and culling, as a library that a C++ game calls. SPEC.md says what it's for.
