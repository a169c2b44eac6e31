unit,bushels
MT,36.7437
lot,5000
lots,5000
