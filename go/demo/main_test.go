package main

func Example() {
	main()
	// Output:
	// stored      The quick |brown fox |jumps over| lazy dogs
	// written     The quick |brown cat |jumps over| lazy dogs
	// disks lost  ??????????|??????????|jumps over| lazy dogs
	//   rebuilt [0 1] from [3 4 5 6]
	// replaced    The quick |brown cat |jumps over| lazy dogs
	// bit flipped The quick |brown cat |jumps over| hazy dogs
	//   shards: shard 3 is corrupt
	//   rebuilt [3] from [0 1 4 5]
	// scrubbed    The quick |brown cat |jumps over| lazy dogs
	// bad sectors ??e quick |br??n cap |jump??over| lazy ??gs
	//   write back {Shard:0 First:0 Count:1}: lost, with 2 spares
	//   write back {Shard:1 First:1 Count:1}: lost, with 2 spares
	//   write back {Shard:1 First:4 Count:1}: corrupt, with 3 spares
	//   write back {Shard:2 First:2 Count:1}: lost, with 2 spares
	//   write back {Shard:3 First:3 Count:1}: lost, with 2 spares
	// repaired    The quick |brown cat |jumps over| lazy dogs
	// losing four: shards: too many losses: 3 left, and need 4
}
