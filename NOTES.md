# Notes

## Open questions about the spec
- **Can a change be interrupted, as by an emergency trip?** The spec doesn't say. Here it can't: a
  change is safe only if the one before it is over, which it is once its bound has passed.
- **Is the controller as simple as the model?** The spec gives only tasks, priorities and costs. So
  there's one processor, any job can be preempted, no deadline is longer than its period, and tasks
  share no locks. The kernel's own overhead has to be counted in the costs.
- **How long may an incoming task wait?** If each mode fits alone, a long enough wait makes any
  change safe. The spec sets no limit, so there's none unless a task gives its own `max_delay`.

## Rules that must always hold
1. A change that's marked safe misses no deadline, whenever it's requested, as long as each job
   stays within its declared cost.
2. A task that both modes share keeps its release times exactly.
3. A job that has been released is allowed to finish, even if its task is on the way out.
4. No change takes longer than the bound that's printed for it.
5. A change that can't be shown safe is never marked safe, and is reported with the offending task.
6. No incoming task waits longer than its `max_delay`, or longer than the analysis needs it to.
