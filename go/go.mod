module idle

go 1.23
