; The foundation's zone
$ORIGIN example.org.
$TTL 1h
@           IN SOA   ns1 hostmaster (
                     2027010801 ; serial
                     2h 15m 2w 5m )
            IN NS    ns1
            IN NS    ns.proj ; lent to us by the project
ns1         IN A     192.0.2.1

; proj.example.org. is delegated to its own name servers
proj	3600	IN	NS	ns.proj
proj	3600	IN	NS	ns2.proj
ns2.proj	3600	IN	A	198.51.100.53
ns.proj     IN A     192.0.2.53

; A different project
myproj      IN CNAME www.proj
mail        IN A     192.0.2.25

$TTL 5m

$ORIGIN ci.proj.example.org. ; the build farm

$ORIGIN example.org.
www         IN A     192.0.2.80
wiki        IN CNAME www
