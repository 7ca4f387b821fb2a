# Road Train Trailer Bookings

An HTTP service that books trucks, trailers and dollies for one-way freight runs.

    stet build
    MANAGER_NAME=meg MANAGER_PASSWORD='a long password' tmp/main
