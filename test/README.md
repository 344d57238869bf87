# Where each check goes

| Place | What belongs there | What runs it |
|-|-|-|
| x.tests, beside x.stet | Tests of one module, which may read its private fields. | `stet test` |
| tests/ | Tests that use the package as a user would. Each rule has its cases here, and model.tests compares every call with a plain list. | `stet test` |
| test/ | Scripts for what needs a whole program, such as millions of events or a timing. Each should take under a minute. | `stet test --scripts` |
| test/optimized/ | Programs whose limits on time or memory are too tight for the development build that a .stet script gets. | The .sh file of the same name in test/ |
| test/plain/ | A slow, plain queue for scripts to compare answers with. It must share no code with the real one. | The scripts that import it |
| test/support/ | Other helpers that scripts share. | The scripts that import them |
| slow/ | Scripts that take over a minute. | You, as `sh slow/NAME.sh` from the project's top, before you finish a change |

A change has to pass `stet prove --thorough`, and then `stet test --thorough --scripts`. Each script
begins by saying what it checks.

`stet prove` proves the package again for every type of value that any of these use, so a new type
adds several minutes to it.
