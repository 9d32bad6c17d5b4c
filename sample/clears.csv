code,severity,phrase,counts_as
D100,minor,drive fault,
D110,major,az drive fault,fault
D110,critical,az drive fault latched,FAULT
D110,,az drive fault cleared,clear
D110,,az drive reset,Clear
E200,minor,encoder glitch,
E200,,encoder glitch cleared,clear
E200,,encoder ok,clear
,,no drive fault,ignore
