item,condition,notes
Living room carpet,good,Clean
Bedroom carpet,wear,Flattened by the door
Bedroom door,good,
Hall paint,good,
Kitchen counter,damage,Chip beside the sink
Bathroom mirror,good,
Kitchen blinds,good,
Oven,good,
