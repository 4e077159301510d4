# Seven cards, with two redraws that are each one card smaller.
hand 7
redraws 2
shrink 1

need 2 resource
need 1 cheap attacker

card 20 Forest: resource
card 4 Grove Elf: resource, cheap attacker
card 8 Young Wolf: cheap attacker
card 28 Everything else
