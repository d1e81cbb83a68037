# Cranking a Difference Engine

A web page, written in Stet, in which you crank a mechanical calculator that prints a table of a
polynomial by addition alone. SPEC.md has the brief.

    stet run --watch    # serves it at http://127.0.0.1:8080
    stet test           # checks the code and runs its tests
