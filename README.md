# Shared Kriging Workbench

An HTTP service where research groups upload surveys of tephra thickness, and get a kriged map of
the deposit. SPEC.md says what it's for.
