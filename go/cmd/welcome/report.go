package main

import (
	"bufio"
	"fmt"
	"io"
	"maps"
	"slices"
	"text/tabwriter"

	"idle"
)

// report tells the player what was made and wasted, and which upgrades started.
func report(to io.Writer, before, after idle.World, account idle.Account) error {
	out := bufio.NewWriter(to) // Its Flush returns the error of any write.
	fmt.Fprintf(out, "Caught up %d ticks in %d jumps.\n\n", after.Tick-before.Tick, account.Jumps)

	goods, limits := slices.Sorted(maps.Keys(after.Stores)), after.Limits()
	table := tabwriter.NewWriter(out, 0, 0, 2, ' ', tabwriter.AlignRight)
	fmt.Fprintln(table, "good\tmade\tused\tspent\twasted\tin store\t")
	for _, good := range goods {
		totals, store := account.Goods[good], after.Stores[good]
		fmt.Fprintf(table, "%s\t%d\t%d\t%d\t%d\t%d/%d\t\n", good, totals.Made.Count(), totals.Used.Count(),
			totals.Spent.Count(), totals.Wasted.Count(), store.Stock.Count(), limits[good])
	}
	if err := table.Flush(); err != nil {
		return err
	}

	fmt.Fprintln(out)
	for _, good := range goods {
		if ticks := account.Goods[good].TicksBelowFloor; ticks > 0 {
			fmt.Fprintf(out, "The store of %s was below its floor for %d of the ticks.\n", good, ticks)
		}
	}
	for _, start := range account.Started {
		fmt.Fprintf(out, "Started %s at tick %d.\n", start.Upgrade, start.Tick)
	}
	fmt.Fprintf(out, "Upgrades: %d finished, %d still queued.\n", len(account.Finished), len(after.Queue))
	return out.Flush()
}
