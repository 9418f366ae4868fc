# Notes

## Open questions
- **Does an unused import keep its target alive?** Here it does. `from util import helper` is live
  code that mentions `helper`, and would fail without it. So a helper in another file may only show
  up in a second run, once its dead caller and the import are gone.
- **Does `x.run()` keep every method named `run` alive?** Only those of classes that can be reached.
  A class that nothing reaches has no instances, so it's dead with all of its methods.

## Rules that must always hold
1. Nothing that live code mentions is called dead.
2. Nothing that a computed lookup might find is called dead.
3. Definitions that only call each other are dead together, in one batch.
4. Adding an entry point never lengthens the dead list.
5. Each removable line is counted once.
6. I can delete any one batch without the others, and nothing that's left mentions it.
7. My code is never run or changed.
