from_street,at,onto_street
second,Mill/Second,mill-2
oak-1,Oak/Second,second
