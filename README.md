# waves
A library for Go programs that restarts servers in safe waves. SPEC.md describes it.
