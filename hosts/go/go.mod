module headcounts

go 1.21
