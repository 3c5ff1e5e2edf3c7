package main

func Example() {
	main()
	// Output:
	// stored      The quick |brown fox |jumps over| lazy dogs
	// written     The quick |brown cat |jumps over| lazy dogs
	// disks lost  ??????????|??????????|jumps over| lazy dogs
	//   rebuilt [0 1] from [3 4 5 6]
	// replaced    The quick |brown cat |jumps over| lazy dogs
	// bit flipped The quick |brown cat |jumps over| hazy dogs
	//   shards: shard 3 is corrupt
	//   rebuilt [3] from [0 1 4 5]
	// scrubbed    The quick |brown cat |jumps over| lazy dogs
	// losing four: shards: too many losses: 3 left, and need 4
}
