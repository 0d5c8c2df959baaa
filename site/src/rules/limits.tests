const limits = Limits { least_salt: 30, most_salt: 40, most_degrees: 25, least_oxygen: 50 }

expect limits.judge(Water(9, salinity: 30, degrees: 25, oxygen: 50)) == :livable
expect limits.judge(Water(9, salinity: 41)) == :briny
expect limits.judge(Water(9, salinity: 29)) == :fresh
expect limits.judge(Water(9, degrees: 26)) == :hot
expect limits.judge(Water(9, oxygen: 49)) == :stale
expect limits.judge(Water {}) == :dry
