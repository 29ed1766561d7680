# Satellite Loss Standing

A library, and a small command, that works out a satellite's insured loss. See SPEC.md.
