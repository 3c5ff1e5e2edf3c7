// Demo keeps a line of text on seven pretend disks, and then has a bad day with them.
package main

import (
	"bytes"
	"errors"
	"fmt"
	"log"

	"shards"
)

const dataShards, parityShards, shardSize, sectorSize = 4, 3, 10, 2

// What it costs to read each disk. Disk 2 is spun down.
var costs = []uint64{1, 1, 50, 1, 2, 2, 3}

type array struct {
	code  *shards.Code
	disks [][]byte
}

func store(text string) (*array, error) {
	code, err := shards.New(dataShards, parityShards)
	if err != nil {
		return nil, err
	}
	disks := make([][]byte, dataShards+parityShards)
	for i := range disks {
		disks[i] = make([]byte, shardSize)
		if i < dataShards {
			copy(disks[i], text[i*shardSize:])
		}
	}
	return &array{code, disks}, code.Encode(disks)
}

// write changes part of one data disk, and touches only that part of the parity disks.
func (a *array) write(disk, offset int, after []byte) error {
	end := offset + len(after)
	var parity [][]byte
	for _, shard := range a.disks[dataShards:] {
		parity = append(parity, shard[offset:end])
	}
	if err := a.code.Update(disk, a.disks[disk][offset:end], after, parity); err != nil {
		return err
	}
	copy(a.disks[disk][offset:], after)
	return nil
}

// replace rebuilds the lost disks, and reads only the survivors that it has to.
func (a *array) replace(lost ...int) error {
	chosen, err := a.code.Choose(lost, costs)
	if err != nil {
		return err
	}
	buffers := make([][]byte, len(a.disks))
	for _, disk := range chosen {
		buffers[disk] = a.disks[disk]
	}
	for _, disk := range lost {
		buffers[disk] = make([]byte, shardSize)
	}
	if err := a.code.Rebuild(buffers, lost, costs); err != nil {
		return err
	}
	for _, disk := range lost {
		a.disks[disk] = buffers[disk]
	}
	fmt.Printf("  rebuilt %v from %v\n", lost, chosen)
	return nil
}

// scrub looks for a corrupt disk, and rebuilds it.
func (a *array) scrub() error {
	err := a.code.Verify(a.disks, nil)
	var corrupt *shards.CorruptError
	if errors.As(err, &corrupt) {
		fmt.Println(" ", err)
		return a.replace(corrupt.Shard)
	}
	return err
}

// repair mends the disks sector by sector. A daemon would write back each run that it's told of.
func (a *array) repair(unreadable []shards.Run) error {
	report, err := a.code.Repair(a.disks, sectorSize, nil, unreadable)
	for _, run := range report {
		cause := "lost"
		if run.Corrupt {
			cause = "corrupt"
		}
		fmt.Printf("  write back %+v: %s, with %d spares\n", run.Run, cause, run.Spares)
	}
	return err
}

func (a *array) show(event string) {
	fmt.Printf("%-11s %s\n", event, bytes.Join(a.disks[:dataShards], []byte("|")))
}

func check(err error) {
	if err != nil {
		log.Fatal(err)
	}
}

func main() {
	a, err := store("The quick brown fox jumps over lazy dogs")
	check(err)
	a.show("stored")

	check(a.write(1, 6, []byte("cat")))
	a.show("written")

	a.disks[0], a.disks[1] = bytes.Repeat([]byte("?"), shardSize), bytes.Repeat([]byte("?"), shardSize)
	a.show("disks lost")
	check(a.replace(0, 1))
	a.show("replaced")

	a.disks[3][1] ^= 0x04
	a.show("bit flipped")
	check(a.scrub())
	a.show("scrubbed")

	// Four disks are too many to lose whole, but these lose different sectors.
	var unreadable []shards.Run
	for disk := range 4 {
		unreadable = append(unreadable, shards.Run{Shard: disk, First: disk, Count: 1})
		copy(a.disks[disk][disk*sectorSize:], "??")
	}
	a.disks[1][8] ^= 0x04
	a.show("bad sectors")
	check(a.repair(unreadable))
	a.show("repaired")

	fmt.Println("losing four:", a.replace(0, 1, 2, 3))
}
