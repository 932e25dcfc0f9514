# antfuel

A stack machine for ant-colony tournaments, which measures thinking time in fuel.
