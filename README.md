# Did the Wetland Get Water

A server that collects river heights, converts them to flows, and follows a dam release downstream.
