# whymine

The same command works in your terminal and fails under a job runner. Give `whymine` the process IDs
of both running copies. It compares their starting environments, arguments, limits, working folders
and file creation masks, works out whether their search paths select different programs, and prints
a ranked account of where in the two ancestries each difference came in. It's for Linux.

    stet build && cp tmp/main whymine

    whymine [--secret NAME]... [--search-path NAME]... [--all] WORKING FAILING

- `--secret` marks a variable whose value must never be shown. `*` matches any text, as in `'AWS_*'`.
- `--search-path` treats another variable as a list of folders, like PATH or PYTHONPATH.
- `--all` also explains session noise such as SHLVL, and shortens nothing.

It exits with 0 if there's no meaningful difference, 1 if there is, 2 if it couldn't run, and 3 if
it found none but couldn't read everything. Reading another user's process takes root.

## Try it

    sleep 60 & good=$!
    sh -c 'umask 077; PIN=zq7xk sleep 60 & echo $! > bad.pid; wait' &
    sleep 1; ./whymine --secret PIN $good $(cat bad.pid)

prints something like this:

    Working: sleep (pid 501) < bash (pid 500)
    Failing: sleep (pid 503) < sh (pid 502) < bash (pid 500)
    Their ancestries meet at bash (pid 500).

    == Possible causes ==

    1. The file creation mask differs
       working: 0022
       failing: 0077
       first appears on the failing side in sh (pid 502), a child of bash (pid 500)

    2. PIN is set only on the failing side
       working: not set
       failing: hidden
       first appears on the failing side in sleep (pid 503), a child of sh (pid 502)

    Session noise, which --all shows: _

    Folders, limits and masks are as they are now, and may have changed since launch.

A variable first appears in the process that was *started* with it, so look at what its parent did,
or at a wrapper such as `env` that it replaced. A folder, limit or mask may also have been set by
the process itself.

## What's proved

- The report is masked just before it's printed, and masked text holds none of the collected
  secrets. Each marked variable's value is collected from every environment that was read. Matching
  names to marks, collecting the later values of a repeated name, and masking a value before it's
  escaped, split or shortened are only tested. An encoded or partial copy isn't recognized.
- Each change in a trace has two ends that were both read, and that differ. Choosing where a trace
  starts, and calling a change pinned only when its ends are parent and child, are only tested.
- A later duplicate doesn't change the list that a search path is compared by, and dropping
  duplicates never changes the folder in which a search ends. Splitting at colons is only tested.
- Whatever was read on both sides and differs is a finding, and nothing else is. Picking each value
  out of a launch, and putting findings into words, are only tested.
- The verdict is "alike" only if all five parts of both launches were read, and two paths are said
  to select the same only if no place was recorded as unread. Noticing that something is unreadable
  is only tested.
- It writes no file, runs no program and sends no signal.

Also only tested, on a simulated machine and on real processes: reading /proc, finding programs,
the ranking, and escaping control codes. Another user's permissions and a container's root are
tested only in simulation.
