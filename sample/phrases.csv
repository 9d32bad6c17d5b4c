code,severity,phrase
D100,minor,drive fault
D110,major,az drive fault
D111,critical,az drive fault latched
D120,major,el drive fault
E200,minor,encoder glitch
