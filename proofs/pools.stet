// Why a pool that's overfull has no assignment.

part of pools
