module stitch

go 1.22
