module shards

go 1.24
