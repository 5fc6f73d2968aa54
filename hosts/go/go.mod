module waves

go 1.24
